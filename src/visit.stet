// The work at one place, from reading its token to its part of the report. It never fails, so that
// no place can cut another's work short.
import io
import system
import ./calls
import ./interlock { Bolts, Interlock }
import ./menu { Menu }
import ./page
import ./places { Places, website_name }
import ./publish
import ./report { Section }
import ./sampling { Sampling, Tray }
import ./service_api { Api }
import ./sold_out { SoldOut }
import ./stock { Stock }
import ./translate { Translation }
import ./watch { Watch }
import ./website

pub type Visit { name: Text, url: system.Setting, content: Content }

type Content = page(Text) | listings(Translation, Stock, currency: Text)

// Tasks share a core, so all the translating is done here, before any call's time starts to run.
pub fn prepare(master: Menu, gone: SoldOut, listed: Places) -> List<Visit> {
  // No service is skipped, and none gets another's prices.
  claim result.size >= listed.services.size and every at, service in listed.services {
    result[at].name == service.name
      and identical(result[at].url, service.url)
      and result[at].content is :listings(planned, stock, _)
      and service.is_plan(planned, master)
      and stock.is_for(planned.offers, gone)
      and stock.can_pause == (service.limits.pauses is not :nothing)
  }

  var visits = listed.services.map(service => {
    planned = service.plan(master)
    stock = Stock(planned.offers, service.limits.pauses, master, gone)
    Visit {
      name: service.name,
      url: service.url,
      content: :listings(planned, stock, master.currency),
    }
  })

  if listed.website is some(site) {
    visits.push(Visit {
      name: website_name,
      url: site.url,
      content: :page(page.page(master, gone)),
    })
  }

  visits
}

pub type Purpose = look | publish(wait: Duration)

pub fn Visit.make(self, tokens: Path, purpose: Purpose, watch: Watch) -> Section {
  claim if purpose is :look {
    Api.upload never called
      and Api.take_down never called
      and Api.set_pause never called
      and website.publish never called
  }

  claim before Api.upload(_, offer) {
    @content is :listings(_, stock, _)
      and any item in stock.items { item.offer.listing == offer.listing }
  }

  claim before Api.set_pause(_, _, _) { @content is :listings(_, stock, _) and stock.can_pause }

  connection = calls.connect(@url, "{tokens}/{@name}") catch e {
    sold_out: [Text] = if @content is :listings(_, stock, _) { stock.lines } else { [] }
    return report.failure(@name, "its token can't be used: {e.operator_message()}", sold_out)
  }

  match @content {
    :page(html) => report.site(match purpose {
      :look => website.look(connection, html)
      :publish(wait) => website.publish(connection, html, wait, watch, what => @announce(what))
    })
    :listings(planned, stock, currency) => {
      api = Api(connection)
      with Sampling = Tray(), Interlock = Bolts() {
        ledger = match purpose {
          :look => publish.look(api, stock, currency)
          :publish(wait) =>
            publish.publish(api, stock, currency, wait, watch, what => @announce(what))
        }

        report.service(@name, ledger, stock.lines, planned.left_out)
      }
    }
  }
}

fn Visit.announce(self, awaited: Str) { io.print_error("{@name}: waiting for {awaited}") }
