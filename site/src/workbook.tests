import ./blend { Blend }
import ./helpers { Plan }

test "any workbook reads back the same from a backup" (
  today: Plan,
  earlier: Plan,
  blend: Blend,
  newcomer: Newcomer,
  name: Text,
) {
  saved = Saved { name, arrangement: Arrangement { mast: earlier.build(), blend } }
  workbook = Workbook {
    current: Arrangement { mast: today.build(), blend },
    newcomer,
    saved: [saved],
  }

  expect json.try_decode<Workbook>(json.encode(workbook)) == workbook
}
