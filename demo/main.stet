// Forecasts what a three-year fundraising campaign clears, and drags one slider across its range.
import sparsegrid { Assumption, Forecast }

const assumptions: List<Assumption> = [
  Assumption { name: "letters a month", low: 1000.0, high: 10_000.0 },
  Assumption { name: "response rate (%)", low: 1.0, high: 3.0 },
  Assumption { name: "first gift ($)", low: 35.0, high: 65.0 },
  Assumption { name: "monthly givers (%)", low: 5.0, high: 25.0 },
  Assumption { name: "monthly gift ($)", low: 10.0, high: 20.0 },
  Assumption { name: "monthly lapses (%)", low: 1.0, high: 5.0 },
  Assumption { name: "cost of a letter ($)", low: 0.4, high: 1.2 },
  Assumption { name: "matched share (%)", low: 0.0, high: 50.0 },
]

// This stands in for a slow model. It follows the campaign day by day.
fn net_income(values: [F64]) -> F64 {
  [letters, response, first_gift, converts, monthly_gift, lapses, cost, matched] = values else {
    panic("the model gets one value for each assumption")
  }

  var givers = 0.0, net = 0.0
  for day in 0..36 * 30 {
    // The more letters have gone out, the fewer people answer the next one.
    sent = letters / 30.0
    donors = sent * response / 100.0 * (-sent * F64(day) / 400_000.0).exp()
    givers += donors * converts / 100.0 - givers * lapses / 100.0 / 30.0
    gifts = donors * first_gift + givers * monthly_gift / 30.0
    net += gifts * (1.0 + matched / 100.0) - sent * cost
  }

  net
}

fn dollars(amount: F64) -> Text {
  whole = amount.round().to_int() else panic("the campaign's amounts are modest")
  if whole < 0 { "-${(-whole).with_commas()}" } else { "${whole.with_commas()}" }
}

fn main() {
  forecast = Forecast.sample(assumptions, depth: 5, step: 1.0, model: net_income)
  (points, bytes) = (forecast.grid.size.with_commas(), forecast.packed_size().with_commas())
  Console.print("Ran the model {points} times, and packed its results into {bytes} bytes.\n")

  Console.print("response   forecast      model   what moves it most")
  var values = [4500.0, 1.0, 48.0, 12.0, 14.0, 2.5, 0.75, 20.0]
  for response in [1.0, 1.3, 1.7, 2.1, 2.6, 3.0] {
    values[1] = response
    answer = forecast.ask(values)
    driver = match answer.driver {
      some(found) => "{assumptions[found.assumption].name}, by {dollars(found.slope)} a unit"
      none => "nothing"
    }

    // The model is only run again here to show how close the forecast is.
    amounts = dollars(answer.value).pad_start(11) + dollars(net_income(values)).pad_start(11)
    Console.print("{response.to_fixed(1).pad_start(7)}%{amounts}   {driver}")
  }

  values[1] = 4.5
  _ = forecast.ask(values) catch refusal { Console.print("\nRefused: {refusal}.") }
}
