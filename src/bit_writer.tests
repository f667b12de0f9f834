type Width = Int where 0 <= it <= 32
type Field = number(Int, Width) | unary(u16)

test "it writes what bits.Writer does" (fields: List<Field>) {
  var writer = BitWriter.new(), reference = bits.Writer.new()
  for field in fields {
    match field {
      :number(value, width) => {
        writer.put(value, width)
        reference.put(value, width)
      }
      :unary(zeros) => {
        writer.put_unary(zeros)
        reference.unary(zeros)
      }
    }
  }

  expect writer.finish() == reference.finish()
}
