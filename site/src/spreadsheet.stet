// The bills as a CSV file, with the semicolons and decimal commas that Excel expects in Brazil.
import csv
import ./billing { Billing }

pub fn of_bills(billing: Billing) -> Text {
  var writer = csv.Writer.for_people(';', [:words])
  writer.write_row(["Payer", "Height (R$)", "Wind (R$)", "Power (R$)", "Yearly bill (R$)"])
  for (payer, parts) in billing.charges() {
    amounts = [parts.height, parts.wind, parts.power, parts.total()]
    writer.write_row([payer.label()] + amounts.map(amount => "{amount}".replace(".", ",")))
  }

  // Without this mark, Excel garbles accented letters.
  "\u{feff}{writer.take_text()}"
}
