// The closing report, to read, print or download.
import browser
import locale
import extra/data_table
import extra/text_order
import widgets/dialog { Dialog }
import ./desk
import ./floor
import ./keyboard
import ./losses
import ./report { Line, Row }

pub view ReportSheet(on.close) {
  var opened_at = Clock.now()
  live lines = report.lines(desk.current)
  live rows = @lines.map(line => line.row())
  live missing = @lines.filter(line => line.is_missing())
  live damaged = @lines.filter(line => line.is_damaged())
  live tally = floor.tally(desk.dock)
  live with_dates = report.has_another_day(@lines, @opened_at)

  <Dialog
    class="paper light"
    class.wide={@with_dates}
    aria-label="Closing report"
    on.close={on.close()}
    on.keydown={
      // One more box may turn up while this is open, and its tag mustn't be lost.
      if keyboard.is_typing(event) {
        keyboard.press(event)
        on.close()
      }
    }
  >
    <div class="stack">
      <header class="row">
        <hgroup>
          <h2>"Closing report"</h2>
          <p>"For the movers, as of {locale.date_time(@opened_at)}"</p>
        </hgroup>
        <div class="row end buttons">
          <button autofocus on.click={on.close()}>"Close"</button>
          <button on.click={Files.download(File([report.as_csv(@rows)], "closing-report.csv"))}>
            "Download CSV"
          </button>
          <button class="primary" on.click={Window.print()}>"Print"</button>
        </div>
      </header>
      <dl class="stats">
        <div><dt>"Received"</dt><dd>"{@lines.size - @missing.size} of {@lines.size}"</dd></div>
        <div><dt>"Not received"</dt><dd>"{@missing.size}"</dd></div>
        <div><dt>"Damaged"</dt><dd>"{@damaged.size}"</dd></div>
        <div><dt>"Still on carts"</dt><dd>"{@tally.parked}"</dd></div>
        <div><dt>"Running"</dt><dd>"{@tally.running}"</dd></div>
      </dl>
      <Exceptions title="Not received" lines={@missing} class="missing"/>
      <Exceptions title="Damaged" lines={@damaged} class="damaged"/>
      <Exceptions
        title="Set aside"
        lines={@lines.filter(line => line.is_set_aside())}
        class="set-aside"
      />
      <Exceptions title="Stuck" lines={@lines.filter(line => line.is_stuck)} class="stuck"/>
      <CutOff/>
      <Inventory rows={@rows} with_dates={@with_dates}/>
      <div class="signatures"><p>"Signed for the movers"</p><p>"Signed for the site"</p></div>
    </div>
  </Dialog>
}

view Exceptions(title: Str, lines: [Line], ...section) {
  if lines.is_empty() { return }
  <section ...>
    <h3>{title}</h3>
    <ul>
      for line in lines {
        <li>
          <b>{line.tag}</b>" {line.name}"
          if line.is_damaged() and line.condition is some(condition) { ", {condition.name}" }
        </li>
      }
    </ul>
  </section>
}

view CutOff() {
  live services = losses.cut_off(desk.dock).values().sorted_by(name => text_order.sort_key(name))

  if @services.is_empty() { return }
  <section class="cut-off">
    <h3>"Services cut off"</h3>
    <ul>
      for service in @services { <li>{service}</li> }
    </ul>
  </section>
}

view Inventory(rows: List<Row>, with_dates: Bool) {
  live columns = [
    data_table.column("tag", "Tag"),
    data_table.column("name", "Name"),
    data_table.column("place", "Place"),
    data_table.column("received", "Received"),
    data_table.column("condition", "Condition"),
    data_table.column("damage_noted", "Damage noted"),
  ]
  live table = data_table.table(rows, row => row.tag, @columns, is_paged: false)

  <data_table.Table
    table={@table}
    label="Every machine"
    class="inventory"
    class.has-dates={with_dates}
    cards={false}
  >
    view cell(row, field) {
      match field {
        "received" => "{report.shown_time(row.received, with_dates)}"
        "condition" => "{row.condition?.name else ""}"
        "damage_noted" => "{report.shown_time(row.damage_noted, with_dates)}"
        else => "{@table.cell_text(row, field)}"
      }
    }
  </data_table.Table>
}
