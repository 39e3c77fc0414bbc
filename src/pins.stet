// The layers that `--pin` names.

// A layer's number as it was typed. One that's too large for an Int is still a number, which no
// layer has.
pub type Pin = Text where is_counting_number(it), "has to be a whole number of 1 or more"

fn is_counting_number(text: Str) -> Bool {
  digits = text.trim_prefix("+").bytes
  digits.all(digit => digit.is_digit()) and digits.any(digit => digit != '0')
}

pub data NoSuchLayer { pin: Pin, layer_count: Size }

pub fn NoSuchLayer.message(self) -> Text {
  verb = if @layer_count == 1 { "is" } else { "are" }
  "--pin {@pin} names no layer: there {verb} {@layer_count.with_noun("layer", "layers")}"
}

pub spec fn is_for(pin: Pin, index: Int) -> Bool { pin.to_int() == index + 1 }

pub spec fn has_layer(pin: Pin, layer_count: Int) -> Bool {
  pin.to_int() is some(number) and 1 <= number <= layer_count
}

// Where the pin's layer is, in a list of all the layers.
pub fn index_of(pin: Pin, layer_count: Size) -> Size fails NoSuchLayer {
  claim succeeds == has_layer(pin, layer_count)
  claim if succeeds { result < layer_count and is_for(pin, result) }

  if pin.to_int() is some(number) and 1 <= number <= layer_count { return number - 1 }
  fail NoSuchLayer { pin, layer_count }
}
