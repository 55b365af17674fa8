// The bills as a CSV file, with the semicolons and decimal commas that Excel expects in Brazil.
import csv
import ./billing { Billing }
import ./figures { Reais }
import ./month { Month }

pub fn of_bills(billing: Billing) -> Text {
  var writer = csv.Writer.for_people(';', [:words])
  headings: List<Text> = ["Payer", "Height (R$)", "Wind (R$)", "Power (R$)", "Yearly bill (R$)"]
  writer.write_row(headings + Month.all.map(month => "{month.label} (R$)"))
  for (payer, parts) in billing.charges() {
    months = billing.monthly_bills(payer).map(due => due else Reais(0))
    amounts = [parts.height, parts.wind, parts.power, parts.total()] + months
    writer.write_row([payer.label()] + amounts.map(amount => "{amount}".replace(".", ",")))
  }

  // Without this mark, Excel garbles accented letters.
  "\u{feff}{writer.take_text()}"
}
