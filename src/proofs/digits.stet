part of ranges

proof fn digits_sort_as_numbers(a: [u8], b: [u8]) {
  require a.size == b.size, every byte in a + b { '0' <= byte <= '9' }
  claim a.less(b) == (number_of(a) < number_of(b))
  claim (a == b) == (number_of(a) == number_of(b))
  decreases a.size

  if a.size > 0 {
    last = a.size - 1
    digits_sort_as_numbers(a[..last], b[..last])
    if a[..last] == b[..last] { less_past(a, b, last) } else { less_before(a, b, last) }
  }
}
