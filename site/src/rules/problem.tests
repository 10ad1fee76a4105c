test "a file that can't be read is named" {
  expect FileProblem.not_read.message("log.csv") == "log.csv couldn't be read."
}
