import ./waves { Wave }

// Waves that each last ten readings. A height of 0 stands for ten readings that are missing.
pub fn train(heights: [Int]) -> List<Wave> {
  var all = List<Wave>()
  for i, height in heights {
    if height > 0 { all.push(Wave { start: i * 10, end: i * 10 + 10, height }) }
  }

  all
}
