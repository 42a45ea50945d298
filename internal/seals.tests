const digest = "3c5f571ef447a3bcb4ef81169061bffb8f1aca0917b4e7c2931025a28204712d"

test "a seal's text has its count, its end and its digest" {
  seal = Seal.parse("seal1 25 3 500 {digest}")
  expect seal.count == 25 and seal.end == Position { file: 3, offset: 500 }
  expect codec.hex(seal.digest) == digest
  expect "{seal}" == "seal1 25 3 500 {digest}"
  expect Seal.blank(7).text() == "seal1 0 7 0 " + "0".repeat(64)
}

test "any seal's text gives it back" (seal: Seal) { expect Seal.parse(seal.text()) == seal }

test "a text that isn't exactly a seal's is refused" {
  text = each(
    "seal1 25 3 500 {digest[..63]}",
    "seal1 25 3 500 {digest[..62]}",
    "seal1 25 3 500 {digest}00",
    "seal1 25 3 500 {digest.upper_ascii()}",
    "seal1 025 3 500 {digest}",
    "seal1 +25 3 500 {digest}",
    "seal1 -1 3 500 {digest}",
    "seal1 9223372036854775808 3 500 {digest}",
    "seal1 25 0 500 {digest}",
    "seal1 25 3 -0 {digest}",
    "seal1 25 3 72057594037927937 {digest}",
    "seal1 25 3 {digest}",
    "seal1 25 3  500 {digest}",
    "seal2 25 3 500 {digest}",
    " seal1 25 3 500 {digest}",
    "seal1 25 3 500 {digest} ",
    "seal1 25 3 500 {digest}\n",
    "",
  )

  expect Seal.parse(text) fails NotASeal {}
}
