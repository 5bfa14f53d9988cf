import ./helpers { area, fill }
import ./listing

fn stage_of(cells: Str, lines: [Text]) -> Stage {
  map = FormulaMap.of(listing.parse(lines.join("\n")))
  index = map.blocks.find_where(block => block.area == area(cells)) else panic("no such block")
  of_blocks(map)[index].stage
}

test "a balance that only its own edited cell reads is a final figure" {
  balance = fill("B3:B4", "=B~-A#") + "B5 =B4-A5+7\n" + fill("B6:B7", "=B~-A#")
  expect stage_of("B3:B7", [balance]) == :final
  expect stage_of("B3:B7", [balance, "D9 =B5*2"]) == :calculation
}
