// eligibility CATALOG SHIPMENT
//
// Reads the boxes and services in one JSON file and a shipment in another, and prints each
// service's verdict, or with --cheapest, the cheapest way to send the items.
import cli
import io
import json { Json }
import system
import ./eligibility/advice { advise }
import ./eligibility/formats { PostcodeFormats, check_bans, check_countries, check_postcode }
import ./eligibility/parcels { Carton, Parcel }
import ./eligibility/places { Destination }
import ./eligibility/plans { cheapest_plan }
import ./eligibility/prices { cheapest_quote, needs_postcode }
import ./eligibility/rules
import ./eligibility/services { Service }
import ./labels { Labels }
import ./report { as_packed_report, plan_report, postcode_report, report, too_large_notice }

// Finds which shipping services accept a parcel, and how to repack it for those that don't.
data Options {
  catalog: cli.File,  // the boxes in stock and the services, as JSON
  shipment: cli.FileOrDash,  // the parcel and its destination, as JSON, or - for standard input
  layout: Bool,  // show where each item goes in a tighter box
  cheapest: Bool,  // print the price as packed and the cheapest plan, in place of verdicts
}

Options is cli.Cli { catalog as "CATALOG", shipment as "SHIPMENT" }

data Catalog is Json {
  postcode_formats: PostcodeFormats = Map(),
  boxes: List<Carton> = [],
  services: List<Service>,
} where services.size > 0, "a catalog needs at least one service"

data Shipment is Json { destination: Destination, parcel: Parcel }

type BadInput { message: Text }

// Unknown fields are refused, since a misspelled limit would otherwise not apply.
fn load<T: Json + Owned>(role: Str, path: Path?) -> T {
  source = io.reader_or_stdin(path).read_all() catch e { fail BadInput { message: "{e}" } }
  json.decode_strict<T>(source) catch e {
    problem = explain_unserved_ban(e, source) else "{e}"
    fail BadInput { message: "in the {role}, {problem}" }
  }
}

// A type's rule can't put the service's name in its message, so it's looked up by the error's path.
// Nor can the message be a constant, so the error is known by two of its words in services.stet.
// Returns none for any other error.
fn explain_unserved_ban(error: json.Error, source: [u8]) -> Text? {
  reason = "{error.reason}"
  if not reason.contains("banned area") { return none }
  at = try error.path.trim_prefix("services[").trim_suffix("]").to_int()
  catalog = json.parse(source) catch _ { return none }
  name = try catalog.at("services").item(at).at("name").as_text()
  in_service(at, name, reason)
}

fn in_service(at: Int, name: Str, problem: Str) -> Text { "\"services[{at}]\" ({name}): {problem}" }

// Returns whether the parcel can be sent: as it's packed, or with --cheapest, as it's planned.
fn run(options: Options) -> Bool {
  // No verdict is printed if the postcode, a banned area or a country with formats can't be real.
  claim before io.write_stdout(_) {
    any load<Catalog> returned offered {
      any load<Shipment> returned sent {
        rules.is_well_formed(sent.destination, offered.postcode_formats)
          and rules.are_all_served(offered.postcode_formats, offered.services)
          and every service in offered.services {
            rules.bans_are_possible(service, offered.postcode_formats)
          }
      }
    }
  }

  catalog = load<Catalog>("catalog", options.catalog.path())
  for at, service in catalog.services {
    check_bans(catalog.postcode_formats, service) catch e {
      fail BadInput { message: "in the catalog, {in_service(at, service.name, "{e}")}" }
    }
  }

  check_countries(catalog.postcode_formats, catalog.services) catch e {
    fail BadInput { message: "in the catalog, {e}" }
  }

  shipment = load<Shipment>("shipment", options.shipment.path())
  check_postcode(catalog.postcode_formats, shipment.destination) catch e {
    fail BadInput { message: "in the shipment, {e}" }
  }

  labels = Labels(shipment.parcel.items, [shipment.parcel.box] + catalog.boxes, catalog.services)
  if options.cheapest {
    print_plan(catalog, shipment, labels, options.layout)
  } else {
    print_verdicts(catalog, shipment, labels, options.layout)
  }
}

// Returns whether any service takes the parcel as it's packed.
fn print_verdicts(
  catalog: Catalog,
  shipment: Shipment,
  labels: Labels,
  shows_layout: Bool,
) -> Bool {
  var is_accepted = false
  for at, service in catalog.services {
    advice = advise(service, shipment.parcel, shipment.destination, catalog.boxes)
    if advice.verdict is not :refused(_) { is_accepted = true }
    io.write_stdout(report(labels.service(service, at), advice, labels, shows_layout))
  }

  if shipment.parcel.items_seem_too_large() { io.write_stdout(too_large_notice) }
  is_accepted
}

// Returns whether every item has a price.
fn print_plan(catalog: Catalog, shipment: Shipment, labels: Labels, shows_layout: Bool) -> Bool {
  services = catalog.services
  quote = cheapest_quote(services, shipment.parcel, shipment.destination)
  io.write_stdout(as_packed_report(quote, services, labels))
  var asking = List<Text>()
  for at, service in services {
    if needs_postcode(service, shipment.parcel, shipment.destination) {
      asking.push(labels.service(service, at))
    }
  }

  io.write_stdout(postcode_report(asking))
  plan = cheapest_plan(services, shipment.parcel, shipment.destination, catalog.boxes) else {
    io.write_stdout(too_large_notice)
    return quote is not none
  }

  io.write_stdout(plan_report(plan, services, labels, shows_layout))
  plan.left_out.is_empty()
}

fn main() -> u8 {
  claim never panics

  options = cli.read<Options>("eligibility") catch e { return cli.report(e) }
  can_be_sent = run(options) catch e {
    return match e {
      BadInput(bad) => io.report(2, "eligibility: {system.unquoted_line(bad.message)}")
      io.Error(reason) => io.report(3, "eligibility: the output is incomplete: {reason}")
    }
  }

  if can_be_sent { 0 } else { 1 }
}
