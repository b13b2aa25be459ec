// The price tables that scenes send, as JSON.
import json

// The one that README.md uses.
pub const sample_table: Str = embed "../../sample-table.json"

pub fn with_coin(table: Str, coin: Str) -> Text {
  table.replace(`"smallest_coin": 0.25`, "\"smallest_coin\": {coin}")
}

// AED 1,000 delivers less than AED 999.75 does, but not less than AED 995.
pub const fives_table = with_coin(sample_table.replace(`"fee": 20`, `"fee": 25`), "5")

pub fn with_payout_step(step: Int) -> Text {
  sample_table.replace(`"payout_step": 1,`, "\"payout_step\": {step},")
}

// The promotion runs on the scenes' third day.
pub const march = """
  \{"name":"March","currency":"AED","smallest_coin":0.25,"example_pesos":[5000,20000,200000],
   "methods":[
    \{"name":"Cash pickup","payout_step":1,"max_payment":10000,
     "bands":[\{"from":50,"fee":15,"rate":15},\{"from":1000,"fee":20,"rate":15.1}],
     "promotions":[\{"name":"Payday","fee_off":15,
       "starts":"2027-03-03T00:00:00Z","ends":"2027-03-04T00:00:00Z"}]},
    \{"name":"Bank","max_payment":50000,"bands":[\{"from":50,"fee":10,"rate":15.2}]}]}
  """

pub const april = march.replace("March", "April").replace(`"rate":15`, `"rate":16`)

// AED 1,000 delivers less than AED 999.75 does.
pub const trap = march.replace(`"fee":20`, `"fee":25`)

// As one method, this would step backward at AED 1,000.
pub fn pair(first: Str, second: Str) -> Text {
  """
    \{"name":"Pair","currency":"AED","smallest_coin":0.25,"methods":[
      \{"name":{json.quote(first)},"max_payment":999.75,"bands":[\{"from":50,"fee":15,"rate":15.2}]},
      \{"name":{json.quote(second)},"max_payment":3000,"bands":[\{"from":1000,"fee":25,"rate":15.2}]}]}
    """
}
