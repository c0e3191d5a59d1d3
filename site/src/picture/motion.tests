import ../rules/helpers { after, sketched }

const sketch = "..... D_M.. .@<<<"

test "a word lights up when she gets there, and an undo puts it out at once" {
  var walk = after(sketched("WAG", sketch), "UUL")
  var motion = Motion(sketched("WAG", sketch))
  motion.follow(walk, 0.02)
  motion.light_words(walk, [:word], 0.02)
  expect 3.0 < motion.nose < 4.0 and motion.won_for() == 0.0

  for _ in 0..50 {
    motion.follow(walk, 0.02)
    motion.light_words(walk, [:word], 0.02)
  }

  expect motion.nose == 6.0 and motion.won_for() > 0.5

  walk.undo()
  motion.follow(walk, 0.02)
  motion.light_words(walk, [:nonsense], 0.02)
  expect motion.nose == 5.0 and motion.won_for() == 0.0
}
