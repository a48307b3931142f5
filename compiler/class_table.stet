// Finds a symbol's kind in two loads. The codes are cut into blocks of 64, and blocks that are
// alike are stored once, so the first stage gives a code's block and the second its kind.

import ../model/rules { kind_number }
import ../tercet { CodeOrDamaged, damaged }
import ./syntax { CodeRange, damaged_kind, unlisted_kind }

// A trail byte holds six bits, so a symbol's last byte is its place in the block.
const block_size = 64
const block_count = damaged / block_size + 1

type Block = [u8; block_size]

// The symbols of one byte are the commonest, so their kinds are also kept where one load finds
// them.
pub type ClassTable {
  one_byte_kinds: [u8; 128],
  block_numbers: [u16; block_count],
  blocks: List<Block>,
}
  claim every number in @block_numbers { number < @blocks.size }

pub fn ClassTable.new(ranges: [CodeRange]) -> ClassTable {
  claim every code: CodeOrDamaged { result.kind_of(code) == kind_number(ranges, code) }

  kinds = kind_of_each_code(ranges)
  var table = ClassTable { one_byte_kinds: [0; 128], block_numbers: [0; block_count], blocks: [] }
  table.one_byte_kinds.copy_from(kinds[..128])
  var numbers = Map<Block, u16>()
  for i in 0..block_count {
    invariant every block, number in numbers { table.blocks.get(number) == block }
    invariant every done in 0..i {
      table.blocks.get(table.block_numbers[done]) is some(block)
        and every place in 0..block_size { block[place] == kinds[done * block_size + place] }
    }

    var block: Block = [0; block_size]
    block.copy_from(kinds[i * block_size..(i + 1) * block_size])
    if not numbers.has(block) {
      numbers[block] = u16(table.blocks.size)
      table.blocks.push(block)
    }

    table.block_numbers[i] = numbers[block]
  }

  table
}

pub fn ClassTable.kind_of(self, code: CodeOrDamaged) -> u8 {
  claim never panics

  if code < 128 { return @one_byte_kinds[code] }
  @blocks[@block_numbers[code / block_size]][code % block_size]
}

pub fn ClassTable.size_in_bytes(self) -> Int { 128 + 2 * block_count + @blocks.size * block_size }

fn kind_of_each_code(ranges: [CodeRange]) -> List<u8> {
  claim result.size == block_count * block_size
  claim every code: CodeOrDamaged { result[code] == kind_number(ranges, code) }

  var kinds = List.filled(block_count * block_size, unlisted_kind)

  // Where ranges overlap, the earlier one is written last, and so wins.
  for range in reverse ranges { kinds[range.first..range.last + 1].fill(range.kind) }

  kinds[damaged] = damaged_kind
  kinds
}
