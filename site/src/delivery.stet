// How many pallets a delivery of cartons makes.
import ../../share/stacking { Fit }
import ./figures { carton_count }

type Quantity = Int where 1 <= it <= 1_000_000

// After the full pallets, the last one has `layers` whole layers and `loose` cartons on top.
data Split { full_pallets: Int, layers: Int, loose: Int }

fn split(quantity: Quantity, fit: Fit) -> Split {
  require fit.layers > 0 and fit.per_layer > 0

  // Every carton gets a place, and the last pallet has less on it than a full one.
  claim result.full_pallets * fit.cartons() + result.layers * fit.per_layer + result.loose
    == quantity
  claim 0 <= result.layers < fit.layers and 0 <= result.loose < fit.per_layer

  rest = quantity % fit.cartons()
  Split {
    full_pallets: quantity / fit.cartons(),
    layers: rest / fit.per_layer,
    loose: rest % fit.per_layer,
  }
}

fn in_words(it: Split) -> Text {
  full = it.full_pallets.with_noun("full pallet", "full pallets")
  var rest = List<Text>()
  if it.layers > 0 { rest.push(it.layers.with_noun("layer", "layers")) }
  if it.loose > 0 { rest.push(carton_count(it.loose)) }
  if rest.is_empty() { return "{full}." }

  first = if it.full_pallets == 0 { "One pallet" } else { "{full}, and one more" }
  "{first} with {rest.join(" and ")}."
}

// `fit` has to be one that passes.
pub view DeliveryPlanner(fit: Fit) {
  var quantity: Quantity? = none

  <div class="delivery screen-only">
    <label>"Cartons to stack" <input inputmode="numeric" value={edit @quantity}/></label>
    <output>
      if @quantity is some(quantity) {
        <strong>{in_words(split(quantity, fit))}</strong>
      } else {
        <span class="muted">"Enter up to a million, to see how many pallets they make."</span>
      }
    </output>
  </div>
}
