// The events that make campaigns, and finding them again from the saved rows.
part of board

pub type Action =
  | filed
  | judged
  | relinked(Detail)  // Its mark was withdrawn.
  | linked(Site)      // It got a `link` rule.
  // A `harmless` rule was withdrawn. That has an event for each campaign of several reports that it
  // leaves with a freed address, which names the oldest report there that has one.
  | freed(Text)

pub data Event { id: Text, action: Action }

// Only the events of one withdrawal share an id.
pub fn Event.order(self) -> (Text, Text) {
  (@id, if @action is :freed(report) { report } else { "" })
}

// All that has happened to these reports, in order.
fn Board.history_of(self, reports: [Text]) -> (List<Event>, Freed) {
  spec records = @records()
  spec is_ready = @has_sound_records() and records.is_closed(:only(reports), none)
  claim if is_ready {
    is_history_of(records, :only(reports), result.0) and are_freed(records, result.1)
  }

  var candidates = Set.of(reports.flat_map(report => @events_about(report))).keys()
  candidates.sort_by(event => event.order())
  (events, freed) = @first_of_each_campaign(candidates)
  proof if is_ready {
    prove every event in candidates { is_candidate(records, event) and is_recorded(records, event) }
    prove every j in 0..candidates.size {
      every i in 0..j { candidates[i] != candidates[j] }
    }

    prove lists_all_about(records, reports, candidates)
    all_about_are_candidates(records, reports, candidates)
    kept_events_are_the_history(records, reports, candidates, events)
  }

  (events, freed)
}

// A report, as of the withdrawal of a `harmless` rule. Both are ids.
data FreedKey { withdrawal: Text, report: Text }

// The reports that each `freed` event joins, by the one that it names. Finding them is most of a
// withdrawal's work, so they're kept until the event is applied.
type Freed = Map<FreedKey, List<Text>>

// Of the `freed` events, keeps only the first for each campaign that their withdrawal makes.
fn Board.first_of_each_campaign(self, candidates: [Event]) -> (List<Event>, Freed) {
  spec records = @records()
  spec is_ready = @has_sound_site_links() and are_candidates(records, candidates)
  claim if is_ready {
    keeps_events(records, candidates, result.0) and are_freed(records, result.1)
  }

  claim every event in result.0 { candidates.has(event) }

  var kept = List<Event>(), joined = Set<FreedKey>(), freed: Freed = Map()
  for at, event in candidates {
    invariant if is_ready { keeps_events(records, candidates[..at], kept) }
    invariant if is_ready { follows_candidates(records, candidates[..at], joined) }
    invariant if is_ready { are_freed(records, freed) }

    if event.action is :freed(report) {
      proof if is_ready {
        joined_are_not_first(records, candidates, at, joined, report)
      }

      key = FreedKey { withdrawal: event.id, report }
      if joined.has(key) { continue }
      connected = @reports_connected_to(report, event.id)
      if connected.all(other => other == report) { continue }
      joined.extend(connected.map(other => FreedKey { withdrawal: event.id, report: other }))
      freed[key] = connected
    }

    kept.push(event)
  }

  (kept, freed)
}

fn Board.events_about(self, report: Str) -> List<Event> {
  claim if are_consistent(@records()) {
    every event: Event { result.has(event) == is_about(@records(), event, report) }
  }

  verdicts = @verdicts.all_with_key(it => it.report, report).keys()
  links = @report(report).details.flat_map(detail => @events_linking(report, detail))

  judgments = verdicts.map(id => Event { id, action: :judged })
  spec (judged, linking) = (judgments, links)
  events = [Event { id: report, action: :filed }] + judgments + links

  // Without these steps, the proof needs a long search.
  proof if are_consistent(@records()) {
    prove every event in linking { is_about(@records(), event, report) }
    prove every event: Event {
      if is_about(@records(), event, report) { events.has(event) }
    } by {
      match event.action {
        :filed => prove events[0] == event
        :judged => prove verdicts.has(event.id) and judged.has(event)
        else => prove linking.has(event)
      }
    }
  }

  events
}

// The withdrawals and rules with which a report's detail began to link.
fn Board.events_linking(self, report: Str, detail: Detail) -> List<Event> {
  claim if are_consistent(@records()) {
    every event: Event {
      result.has(event) == is_linking(@records(), event, report, detail)
    }
  }

  ties = @ties_through(detail)
  proof if are_consistent(@records()) { linking_is_listed(@records(), report, detail, ties) }
  ties.filter_map(((tie, id)) => @event_at(id, report, detail, tie))
}

// The event with this id, at which the report's detail began to give the tie.
fn Board.event_at(self, id: Str, report: Str, detail: Detail, tie: Tie) -> Event? {
  spec records = @records()
  claim if are_consistent(records) and records.begins(detail, tie, id) {
    every event: Event {
      (result == event)
        == (event.id == id
          and is_linking(records, event, report, detail)
          and is_started_by(tie, detail, event.action))
    }
  }

  prove if records.site_rules.row(id) is some(rule) {
    is_recorded(records, Event { id, action: :linked(rule.site) })
  }

  match tie {
    :detail(_) if @withdrawals.get(detail.key()) == id => Event { id, action: :relinked(detail) }
    :detail(_) if report < id => Event { id, action: :freed(report) }
    :site(site) if @site_rules.has(id) => Event { id, action: :linked(site) }
    else => none
  }
}
