import replay_store { Step, Store, are_equal, plain, replay, scope }
import ./till { Till }

type Lane = north | south | east

data Shop { kiosk: Till = Till {}, lanes: Map<Lane, Till> = Map(), refunds: Int = 0 }
type ShopAction = kiosk(till.Action) | lane(Lane, till.Action) | open(Lane)
type ShopEffect = kiosk(till.Effect) | lane(Lane, till.Effect) | closed(Lane) | call_manager

fn route(take shop: Shop, action: ShopAction) -> Step<Shop, ShopEffect> {
  effects: List<ShopEffect> = match action {
    :kiosk(inner) => scope(edit shop.kiosk, inner, till.reduce, ShopEffect.kiosk)
    :lane(lane, inner) => if edit shop.lanes.get(lane) is some(part) {
      scope(edit part, inner, till.reduce, effect => ShopEffect.lane(lane, effect))
    } else {
      [:closed(lane)]
    }
    :open(lane) => {
      shop.lanes[lane] = Till {}
      []
    }
  }

  Step { state: shop, effects }
}

fn watch_refunds(take shop: Shop, action: ShopAction) -> Step<Shop, ShopEffect> {
  if action is not :kiosk(:void_last) { return Step { state: shop } }
  shop.refunds += 1
  Step { state: shop, effects: if shop.kiosk.prices.is_empty() { [:call_manager] } else { [] } }
}

fn reduce_shop(take shop: Shop, action: ShopAction) -> Step<Shop, ShopEffect> {
  route(shop, action).then(action, watch_refunds)
}

test "a child's effects come back as its parent's, in order" {
  step = route(Shop { lanes: Map.of_pairs([(Lane.south, Till {})]) }, :lane(:south, :ring_up(3)))
  expect step.effects == [:lane(:south, :beep), :lane(:south, :print(3))]
  expect step.state.lanes[:south].prices == [3]
}

test "a child in a field changes only that field" (shop: Shop, action: till.Action) {
  expected = Shop { ..shop, kiosk: till.reduce(shop.kiosk, action).state }
  expect route(shop, :kiosk(action)).state == expected
}

test "a child in a map changes only its entry" (shop: Shop, lane: Lane, action: till.Action) {
  var expected = copy shop
  if shop.lanes.get(lane) is some(part) { expected.lanes[lane] = till.reduce(part, action).state }
  expect route(shop, :lane(lane, action)).state == expected
}

test "a second reducer sees the first one's state, and its effects come last" {
  step = reduce_shop(Shop { kiosk: Till { prices: [7] } }, :kiosk(:void_last))
  expect step.state == Shop { refunds: 1 }
  expect step.effects == [:kiosk(:print(-7)), :call_manager]
}

fn reduce_chain(
  take shops: List<Shop>,
  action: (Bool, ShopAction),
) -> Step<List<Shop>, (Int, ShopEffect)> {
  at = if action.0 { 1 } else { 0 }
  effects = scope(edit shops[at], action.1, reduce_shop, effect => (at, copy effect))
  Step { state: shops, effects }
}

fn nothing(_shops: List<Shop>, _selector: ()) -> () { () }

test "nested scopes keep to their parts, and replay" (actions: List<(Bool, ShopAction)>) {
  var store = Store<List<Shop>, (Bool, ShopAction), (), (), ()>.new(
    [Shop {}, Shop {}],
    plain(nothing, are_equal),
  )
  for action in actions {
    other = if action.0 { 0 } else { 1 }
    before = copy store.state()[other]
    _ = store.dispatch(action, reduce_chain)
    expect store.state()[other] == before
  }

  expect replay(store.checkpoint(), store.log(), reduce_chain) == store.state()
}
