// Cuts a child's output into lines, and holds no more of one than the protocol allows.
import ./protocol { max_line_bytes }

pub type Cut =
  | line(List<u8>, used: Size)  // That many bytes of the input were read, with the newline.
  | unfinished
  | too_long

// A last line with no newline is never given out. Its writer died, so a number may have been cut
// short.
pub type LineReader {
  // What has been printed since the last newline.
  pub readonly held: List<u8> = [],
}
  claim @held.size <= 67_108_864

pub fn LineReader.new() -> LineReader { LineReader {} }

// Reads as far as the first newline. A line comes without its LF or CR LF.
pub fn LineReader.read(edit self, input: [u8]) -> Cut {
  claim (result is :too_long) == ((old @held).size + input.cut('\n').0.size > 67_108_864)
  claim if result is :line(line, _) { line.size <= 67_108_864 }

  (piece, after_newline) = input.cut('\n')
  if @held.size + piece.size > max_line_bytes { return :too_long }
  @held.extend(piece)
  if after_newline is none { return :unfinished }
  var line = replace(edit @held, [])
  if line.ends_with("\r") { _ = line.pop() }
  :line(line, used: piece.size + 1)
}
