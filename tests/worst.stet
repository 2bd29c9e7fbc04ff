// What a script has found so far: the worst error of each kind, and where it was.

data Finding { count: Size = 0, meters: F64 = 0.0, limit: F64, place: Text = "" }

pub type Worst { findings: Map<Text, Finding> }

// Each kind of error is named, along with the meters that it's allowed.
pub fn Worst.new(limits: [(Str, F64)]) -> Worst {
  var findings = Map<Text, Finding>()
  for (kind, limit) in limits { findings[kind] = Finding { limit } }
  Worst { findings }
}

pub fn Worst.add(edit self, kind: Str, meters: F64, place: fn() -> Text) {
  require @findings.has(kind)

  edit finding = @findings.get(kind) else never
  finding.count += 1
  if meters > finding.meters or meters.is_nan() {
    (finding.meters, finding.place) = (meters, place())
  }
}

// Prints the findings, and returns the script's exit code. A kind that was never tried fails.
pub fn Worst.report(self) -> u8 {
  var code: u8 = 0
  for kind, finding in @findings {
    Console.print(
      "{kind}: {finding.count} are off by up to {(finding.meters * 1e3).to_fixed(4)} mm"
    )
    if finding.count == 0 or not (finding.meters <= finding.limit) {
      Console.print("  The limit is {finding.limit * 1e3} mm. The worst was {finding.place}.")
      code = 1
    }
  }

  code
}
