// Lists with a flag for each statement or block.

pub fn mark(edit flags: [Bool], numbers: [Size]) {
  claim every at, flag in flags { flag == ((old flags)[at] or numbers.has(at)) }

  for number in numbers { flags[number] = true }
}
