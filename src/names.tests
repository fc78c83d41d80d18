fn number_of(name: Str) -> Number? { Naming { prefix: "batch-", suffix: ".dat" }.number_of(name) }

expect number_of("batch-0.dat") == 0
expect number_of("batch-000120.dat") == 120
expect number_of("batch-000000000000000000000000000007.dat") == 7
expect number_of("batch-9223372036854775806.dat") == 9223372036854775806

test "temporary and rotated names aren't batches" {
  name =
    each("batch-7.dat.tmp", ".batch-7.dat", "batch-7.tmp.dat", "batch-7.dat.1", "old/batch-7.dat")
  expect number_of(name) is none
}

test "the number is nothing but digits, and has to fit" {
  digits =
    each("", "-7", "+7", " 7", "7 ", "1_0", "0x7", "9223372036854775807", "99999999999999999999")
  expect number_of("batch-{digits}.dat") is none
}

test "a final name gives its number back" (naming: Naming, number: Number) {
  expect naming.number_of("{naming.prefix}{number}{naming.suffix}") == number
}

const rotating = Naming { prefix: "batch-", suffix: ".dat", rotated: ".1" }

expect rotating.number_of("batch-007.dat.1") == 7

test "only the ending itself, once and after a final name, makes a rotated name" {
  rest = each(".dat.2", ".dat.11", ".dat.1.1", ".dat.1.gz", ".dat.tmp", ".1", ".1.dat", ".dat1")
  expect rotating.number_of("batch-7{rest}") is none
}

expect Naming { prefix: "batch-", suffix: "", rotated: "1" }.number_of("batch-21") == 21
