// The payees that tests use, and short ways to write their figures, tables and notices.
import ./records { Account, Cents, Figures, Identity, Name, Tin }

pub fn payee(account: Account, tin: Tin, name: Name, payer: Tin = "110000001") -> Identity {
  Identity { payer, account, tin, name }
}

pub fn ann() -> Identity { payee("A1", "200000001", "ANN LEE") }
pub fn ann_married() -> Identity { payee("A1", "200000001", "ANN MOSS") }
pub fn bob() -> Identity { payee("B2", "200000002", "BOB RAY") }
pub fn eve() -> Identity { payee("E5", "200000005", "EVE O'HARA", payer: "110000002") }

// Eve is the only one of the second payer.
pub const ann_row = "2026,110000001,A1,200000001,Ann Lee,1000.00,0"
pub const bob_row = "2026,110000001,B2,200000002,Bob Ray,2500.00,100.00"
pub const cy_row = "2026,110000001,C3,200000003,Cy Day,800.00,0"
pub const dee_row = "2026,110000001,D4,200000004,Dee Fox,975.00,0"
pub const eve_row = "2026,110000002,E5,200000005,Eve O'Hara,700,"

pub fn figures(paid: Cents, withheld: Cents = 0) -> Figures { Figures { paid, withheld } }

// Plays the agency. It rejects the record lines for which `rejects` is true, and accepts the rest.
pub fn notice_for(submission: Str, rejects: fn(Str) -> Bool) -> Text {
  var notice = ""
  for line in submission.lines() {
    match line[0] {
      'H' => notice.add("N{line[1..]}\n")
      'O' | 'A' | 'C' => notice.add(if rejects(line) { "R{line}NO MATCH\n" } else { "A{line}\n" })
      else => {}
    }
  }

  notice
}

// Returns a client's table with these rows.
pub fn table_of(rows: [Text]) -> Text {
  "year,payer_tin,account,payee_tin,payee_name,paid,withheld\n" + rows.join("\n")
}
