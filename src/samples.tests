// Short ways for tests to write identities and figures.
import ./records { Account, Cents, Figures, Identity, Name, Tin }

pub fn payee(account: Account, tin: Tin, name: Name, payer: Tin = "110000001") -> Identity {
  Identity { payer, account, tin, name }
}

pub fn ann() -> Identity { payee("A1", "200000001", "ANN LEE") }
pub fn ann_married() -> Identity { payee("A1", "200000001", "ANN MOSS") }
pub fn bob() -> Identity { payee("B2", "200000002", "BOB RAY") }
pub fn cy() -> Identity { payee("C3", "200000003", "CY O'HARA", payer: "110000002") }

pub fn figures(paid: Cents, withheld: Cents = 0) -> Figures { Figures { paid, withheld } }

// Plays the agency. It rejects the record lines for which `rejects` is true, and accepts the rest.
pub fn notice_for(submission: Str, rejects: fn(Str) -> Bool) -> Text {
  var notice = ""
  for line in submission.lines() {
    match line[0] {
      'H' => notice.add("N{line[1..]}\n")
      'O' | 'A' | 'C' => notice.add(if rejects(line) { "R{line}NO MATCH\n" } else { "A{line}\n" })
      else => {}
    }
  }

  notice
}

// Returns a client's table with these rows.
pub fn table_of(rows: [Text]) -> Text {
  "year,payer_tin,account,payee_tin,payee_name,paid,withheld\n" + rows.join("\n")
}
