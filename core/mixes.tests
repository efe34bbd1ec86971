import ../typesets { integer, range }
import ./memo { Answers, Memo }

with Memo = Answers {}

fn needs(item: Type, avoided: [Type]) -> List<Pick> {
  avoided.map(other => Pick.of(item, other) else panic("no item avoids it"))
}

fn mix(item: Type, avoided: [Type], room: Int) -> Text? {
  items = try find(item, [], needs(item, avoided), room)
  items.map(sample => "{sample.written_out()}").join(" ")
}

test "an item gets past several lists when there's no room for one each" {
  avoided = [range(0, 1), range(2, 3)]
  expect mix(range(0, 4), avoided, room: 2) == "2 0"
  expect mix(range(0, 4), avoided, room: 1) == "4"
  expect mix(range(0, 3), avoided, room: 1) is none
  expect mix(range(0, 4), avoided, room: 0) is none
}

test "the same items aren't tried in every order" {
  avoided = List.filled_by(30, n => integer(n).complement())
  expect mix(range(0, 29), avoided, room: 30) is not none
  expect mix(range(0, 29), avoided, room: 29) is none
}
