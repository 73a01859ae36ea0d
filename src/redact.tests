test without_digits {
  ""                        => ""
  "Crédit.csv"              => "Crédit.csv"
  "/0123456789:"            => "/##########:"
  "4123 4567-8901_2345.csv" => "#### ####-####_####.csv"
  "４１２３ ٤١٢٣"           => "#### ####"
}
