import ./made_up { parse, parse_only, refusal, values_of }

const headings = "variety,block,year,yield\n"

test "damaged input is read or refused, and never panics" (position: u8, new_byte: u8?) {
  var input = copy "plot,{headings}1,\"a\",n,1,2.5\n2,b,s,2,NA\n".bytes
  index = Int(position) % input.size
  if new_byte is some(byte) { input[index] = byte } else { input.truncate(index) }
  _ = refusal(input.utf8_lossy())
}

test "rows and line numbers are the same wherever the file is split" {
  piece_bytes = each(1..70)
  text = "\n\r\n{headings}é,n,1,\"2\n\"\n\nb,s,1,3\r\n,,,\nc,s,2,4\n"
  trial = parse(text, piece_bytes)
  expect trial.varieties == ["é", "b", "c"]
  expect values_of(trial, 0) == [2.0, 3.0, 4.0]
  expect refusal("{text}d,,1,2\ne,n,,2\n", piece_bytes) == "10: the block is missing"
  expect refusal("{text}d,n\"\",1,2\n", piece_bytes).starts_with("10: ")
}

test "only the traits that are asked for are kept, but every cell is checked" {
  text = "variety,block,year,a,b,c\nAnn,n,1,1,2,3\n"
  trial = parse_only(text, [2, 0, 2])
  expect trial.traits == ["c", "a", "c"]
  expect [0, 1, 2].map(column => values_of(trial, column)) == [[3.0], [1.0], [3.0]]
  expect parse_only("{text}Bo,n,1,1,x,3\n", [0]) fails Mistake { line: 3, .. }
}
