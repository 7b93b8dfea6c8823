// The text that the commands print.
import ./exchange { Ledger }
import ./light { Flux, brightness }
import ./patch { face_area }
import ./solve { Solution }

pub fn summary(solution: Solution, ledgers: [Ledger]) -> Text {
  patches = solution.mesh.patches
  faces = patches.sum(patch => patch.area()) / face_area
  divided = "Divided {faces.with_commas()} faces into {patches.size.with_commas()} patches.\n"
  if ledgers.all(ledger => ledger.entered == 0) { return divided + "No daylight reaches them.\n" }

  passes = ledgers.map(ledger => ledger.passes).max() else panic("each channel has a ledger")
  absorbed = percent(ledgers, ledger => ledger.absorbed)
  escaped = percent(ledgers, ledger => ledger.escaped)
  remaining = percent(ledgers, ledger => ledger.remaining)
  divided
    + "After {passes.with_noun("pass", "passes")}, {absorbed} of the light is absorbed, "
    + "{escaped} has escaped and {remaining} remains.\n"
}

fn percent(ledgers: [Ledger], part: fn(Ledger) -> Flux) -> Text {
  share = brightness(channel => F64(part(ledgers[Int(channel)])))
    / brightness(channel => F64(ledgers[Int(channel)].entered))
  "{(100.0 * share).to_fixed(3)}%"
}
