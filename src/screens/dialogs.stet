// The boxes that cover the screen: a question, or word that a recording is under way.
import extra/term_ui as ui
import ../app { App, Question }
import ../orders { Order }
import ../wording
import ./styles

table title_and_hint(question: Question) -> (Str, Str) {
  :first_day        => ("First day of the sale", "YYYY-MM-DD")
  :last_day         => ("Last day of the sale", "YYYY-MM-DD, or nothing for no end")
  :limit            => ("Limit to promise", "A percentage, or nothing for no promise")
  :name_part        => ("Find", "Part of a name")
  :reference(order) => (order_title(order.kind), "The contract's reference")
}

table order_title(kind: orders.Kind) -> Str {
  :sale(_) => "Record this sale"
  :renewal => "Record this renewal"
}

pub fn ask(edit app: App, question: Question) {
  (title, hint) = title_and_hint(question)
  ui.dialog("prompt", title, gap: 1, () => {
    if question is :reference(order) { show_order(order) }

    edit prompt = app.prompt else return
    if ui.text_input("answer", edit prompt.typed, placeholder: hint) { app.submit() }
    if ui.is_pressed(:escape, help: "cancel") { app.prompt = none }
    ui.key_help()
  })
}

// All that a recording would put in the row, but for the reference.
fn show_order(order: Order) {
  ui.column(() => {
    entry("Feature", order.feature)
    entry("Customer", order.contract.holder.name)
    entry("Editions", order.contract.editions.title)
    entry("Runs", wording.order_dates(order))
    entry("Promise", wording.order_promise(order))
  })
}

fn entry(title: Str, text: Str) {
  ui.row(() => {
    ui.label(title, width: :fixed(10))
    ui.text(text, width: :fill)
  })
}

pub fn say_recording(order: Order) {
  ui.dialog("recording", "Recording", gap: 1, () => {
    ui.text("{order.contract.id}: {order.feature} for {order.contract.holder.name}")
    ui.text("Please wait. Only Ctrl-C, to quit, works now.", style: styles.muted)
  })
}
