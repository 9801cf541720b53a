// The values that the client's table, the submissions and the notices all describe.

pub const tin_width = 9
pub const account_width = 20
pub const name_width = 80
pub const max_cents = 999_999_999_999  // The most that fits in a record's 12 digits.

// A taxpayer identification number.
pub type Tin = Text where it.size == tin_width and it.bytes.all(byte => byte.is_digit())
pub type Account = Text where it.size <= account_width and is_agency_text(it)
pub type Name = Text where it.size <= name_width and is_agency_text(it)
pub type Cents = Int where 0 <= it <= max_cents

// The agency keeps printable ASCII in capitals, with single spaces between words. Text therefore
// has one spelling, which padding can't change.
pub fn is_agency_text(text: Str) -> Bool {
  not text.is_empty()
    and text.bytes.all(byte => byte is ' '..='~' and byte is not 'a'..='z')
    and not text.starts_with(" ")
    and not text.ends_with(" ")
    and not text.contains("  ")
}

// What the agency files a return under. It can't be amended, only canceled.
pub data Identity { payer: Tin, account: Account, tin: Tin, name: Name }

pub Identity is Shown {
  fn text(self) -> Text { "{@name} (TIN {@tin}, account {@account}, payer {@payer})" }
}

// A payer and one of its accounts. A payee keeps this when their TIN or name changes.
pub data AccountKey { payer: Tin, account: Account }

pub fn Identity.account_key(self) -> AccountKey { AccountKey { payer: @payer, account: @account } }

pub data Figures { paid: Cents, withheld: Cents }

// What one record of a submission asks the agency to do.
pub type Change = original(Figures) | amended(Figures) | canceled

// What the agency holds, or what the client wants it to hold.
pub type Returns = Map<Identity, Figures>

// A submission has at most one record for each identity, so no record depends on another one
// being accepted.
pub type Changes = Map<Identity, Change>

// The figures that a record states. A cancellation states zeros.
pub fn Change.figures(self) -> Figures {
  match self {
    :original(figures) | :amended(figures) => figures
    :canceled => Figures { paid: 0, withheld: 0 }
  }
}

pub data Record { identity: Identity, change: Change }

// Returns the records in the order in which they're filed: by payer and account, with a
// cancellation ahead of the original that replaces it.
pub fn in_filing_order(changes: Changes) -> List<Record> {
  claim result.size == changes.size
  claim every record in result { changes.get(record.identity) == record.change }
  claim every identity, change in changes { result.has(Record { identity, change }) }

  var ordered = changes.map((identity, change) => Record { identity, change })
  ordered.sort_by(
    record => (
      record.identity.payer[..],
      record.identity.account[..],
      record.change is not :canceled,
      record.identity.tin[..],
      record.identity.name[..],
    )
  )
  ordered
}

// Something that's wrong with an input file.
pub data Mistake { line: Int, message: Text }
