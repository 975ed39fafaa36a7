// Every use that there has ever been, to search, sort and filter.
import fields
import locale
import extra/data_table { DataTable, Query }
import ../../src/quotations
import ../../src/shown { ShownQuotation }
import ./layout { Shell }
import ./renewal_parts { RenewalLink }
import ./standing_words { label }
import ./use_parts { StandingBadge }

data Line {
  id: Text,
  place: Text,
  wording: Text,
  customer: Text,
  channel: Text,
  status: Text,
  marketer: Text,
  submitted_at: Moment,
}

Line is fields.Fields

fn Line.new(use: ShownQuotation) -> Line {
  Line {
    id: use.id,
    place: use.place,
    wording: use.wording,
    customer: use.statement.customer,
    channel: use.channel.label,
    status: label(use.standing),
    marketer: use.marketer,
    submitted_at: use.submitted_at,
  }
}

view UsesScreen(
  edit search: Text = "",
  edit filter: Text = "",
  edit sort: Text = "",
  edit page: Int = 1,
  edit page_size: Int = 25,
) at "/uses" in Shell {
  live uses = await Server.quotations.list()
  live by_id = Map.of(@uses, use => (copy use.id, copy use))
  live columns = [
    data_table.column("place", "Use", also_shows: ["wording"]),
    data_table.column("status", "Status", filter: true),
    data_table.column("customer", "Customer", filter: true),
    data_table.column("channel", "Channel", filter: true),
    data_table.column("marketer", "Marketer", filter: true),
    data_table.column("submitted_at", "Submitted", searchable: false),
  ]
  live query = Query {
    search: @search,
    filter: @filter,
    sort: @sort,
    page: @page,
    page_size: @page_size,
  }

  live table = data_table.table(
    @uses.map(use => Line(use)),
    line => line.id,
    @columns,
    @query,
    on.query: (@search, @filter, @sort, @page, @page_size) = value.parts(),
  )

  <title>"Uses"</title>
  <hgroup>
    <h1>"Uses"</h1><p>"Every quotation that has been submitted, and what became of it."</p>
  </hgroup>
  <DataTable table={@table} label="Uses">
    view cell(line, field) {
      match field {
        "place" => <div class="summary">
          <a class="row-link" href="/uses/{line.id}">{line.place}</a>
          <span class="muted" dir="auto">"“{line.wording}”"</span>
        </div>
        "status" => if @by_id.get(line.id) is some(use) {
          <StandingBadge standing={use.standing}/>
          if use.is_running_out {
            <div><RenewalLink statement={use.statement} place={use.place}/></div>
          }
        }
        "submitted_at" => "{locale.moment_date(line.submitted_at)}"
        else => "{@table.cell_text(line, field)}"
      }
    }
  </DataTable>
}
