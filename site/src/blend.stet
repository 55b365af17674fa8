// How much of the cost is shared by each of the three methods.
import json { Json }
import ./figures { Reais }

pub table Method | label: Str | long_label: Str {
  height         | "Height"   | "Height needed"
  wind           | "Wind"     | "Wind leverage"
  power          | "Power"    | "Electricity used"
}

pub type Percent = Int where 0 <= it <= 100

pub data Blend { height: Percent, wind: Percent, power: Percent } where height + wind + power == 100
pub Blend is Json

pub fn Blend.of_method(self, method: Method) -> Percent {
  match method {
    :height => @height
    :wind => @wind
    :power => @power
  }
}

// As in "50% height, 30% wind, 20% power".
pub fn Blend.label(self) -> Text {
  Method.all.map(method => "{@of_method(method)}% {method.name}").join(", ")
}

pub fn Blend.only(method: Method) -> Blend {
  claim result.of_method(method) == 100

  match method {
    :height => Blend { height: 100, wind: 0, power: 0 }
    :wind => Blend { height: 0, wind: 100, power: 0 }
    :power => Blend { height: 0, wind: 0, power: 100 }
  }
}

// The blend after one slider has moved. The other two share what's left as they did before.
pub fn Blend.adjusted(self, method: Method, percent: Percent) -> Blend {
  claim result.of_method(method) == percent

  // Each of the others is within a point of its old share of what's left.
  spec rest_before = 100 - @of_method(method)
  claim every other: Method {
    other == method
      or (result.of_method(other) * rest_before - @of_method(other) * (100 - percent)).abs()
        <= rest_before
  }

  rest = 100 - percent
  match method {
    :height => {
      wind = part_of(rest, @wind, @power)
      Blend { height: percent, wind, power: rest - wind }
    }
    :wind => {
      height = part_of(rest, @height, @power)
      Blend { height, wind: percent, power: rest - height }
    }
    :power => {
      height = part_of(rest, @height, @wind)
      Blend { height, wind: rest - height, power: percent }
    }
  }
}

// Two sliders that were both at zero get half each.
fn part_of(rest: Percent, own: Percent, other: Percent) -> Percent {
  claim result <= rest

  both = own + other
  if both == 0 { rest / 2 } else { (rest * own + both / 2) / both }
}

// An amount of money, in a part for each method.
pub data ByMethod { height: Reais, wind: Reais, power: Reais }

pub fn ByMethod.total(self) -> Reais { @height + @wind + @power }

pub fn ByMethod.of_method(self, method: Method) -> Reais {
  match method {
    :height => @height
    :wind => @wind
    :power => @power
  }
}

// Divides a cost among the methods.
pub fn Blend.divide(self, cost: Reais) -> ByMethod {
  proved require cost >= 0
  claim result.total() == cost
  claim result.height >= 0 and result.wind >= 0 and result.power >= 0

  // Each part is less than a centavo from its exact percentage.
  claim every method: Method {
    (result.of_method(method).units * 100 - cost.units * @of_method(method)).abs() < 100
  }

  parts = cost.split_by_weights([@height, @wind, @power]) else panic("a blend adds up to 100")
  ByMethod { height: parts[0], wind: parts[1], power: parts[2] }
}
