// A sum as it's typed, in any sheet or form. A plain Int would refuse the spaces that Norwegians
// and their spreadsheets write, and in a sheet even the commas that the page itself does.
import ../rules/museum { Kroner }

pub data Amount { kroner: Kroner }

pub Amount is Shown {
  fn text(self) -> Text { @kroner.with_commas() }
}

pub Amount is FromText {
  misfit = "must be whole kroner, from 0 to 1,000,000,000"

  fn read(text: Str) -> Amount? {
    typed = text.replace("\u{a0}", " ").replace("\u{202f}", " ").trim()
    plain = typed.replace(" ", "").replace(",", "")
    kroner = try Kroner.of(try plain.to_int())

    // A mark anywhere else may be a slip, or stand before øre, as in 1200,50 and 1 200,500.
    grouped = kroner.with_commas()
    if typed != plain and typed != grouped and typed != grouped.replace(",", " ") { return none }
    Amount { kroner }
  }
}

expect Amount.read(each("1250000", "1,250,000", " 1 250 000", "1\u{a0}250\u{a0}000"))?.kroner
  == 1_250_000

expect Amount.read(each("", "1200,50", "1.5", "-1", "1000000001", "many")) is none
