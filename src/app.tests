// These tests reload an App, and draw nothing.
import ./samples { records_of }
import ./sessions { app_with, app_with_only }

fn reloaded_visit(circulation: Str) -> App {
  var app = app_with_only("Star,Lake,1,1")
  app.pick_customer()
  app.reload(app_with_only(circulation).syndicate.value)
  app
}

test "reloading keeps the customer, with its new figures" {
  app = reloaded_visit("Bugle,Lake,1,1\nStar,Lake,7,7")
  expect app.paper_row == 1
  expect app.visit is some(visit) and visit.catalog.sale.customer.weekday.total == 7
}

test "reloading ends a sale whose customer or edition is gone" {
  app = reloaded_visit(each("", "Bugle,Lake,1,1", "Star,Lake,1,0"))
  expect app.visit is none and app.notice.contains("no longer")
}

fn two_features(customer: Str, strip: Str) -> load.Syndicate {
  records_of("Advice,column\n{strip},comic", "Bugle,Lake,1,1\n{customer},Lake,1,1")
}

fn opened_after_reloading(take syndicate: load.Syndicate) -> (Text, Text)? {
  var app = app_with(two_features("STAR", "STRIP"))
  app.paper_row = 1
  app.pick_customer()
  app.select_feature(1)
  app.open_feature()
  app.reload(syndicate)
  visit = try app.visit
  _ = try visit.opened
  (visit.catalog.sale.customer.name, visit.catalog.listings[visit.row].feature.name)
}

test "reloading keeps the place though a name's case was corrected" {
  expect opened_after_reloading(two_features("Star", "Strip")) is some(("Star", "Strip"))
}

test "reloading closes a feature that's gone" {
  expect opened_after_reloading(two_features("STAR", "Other")) is none
}

test "a search and a reload know a name however it's typed" {
  name = samples.tricky_name
  other = each(samples.retyped(name))
  var app = app_with(two_features(name, name))
  for _ in ["paper", "feature"] {
    app.prompt = Prompt { question: :name_part, typed: other }
    app.submit()
    if app.visit is none { app.pick_customer() }
  }

  app.reload(two_features(other, other))
  expect app.paper_row == 1 and app.visit?.row == 1
}
