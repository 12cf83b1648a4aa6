// What went wrong, and when.
import json { Json }
import ./scores { Scores }

// Frames are numbered from 0, in the order that they were added. A gap, a phantom or a duplicate
// that goes on through consecutive frames is one event, and any other event is in a single frame.
pub data Event<ReferenceId, ReportId> {
  first_frame: Size,
  last_frame: Size,
  kind: EventKind<ReferenceId, ReportId>,
}

pub type EventKind<ReferenceId, ReportId> =
  // The reference was missed.
  | gap(ReferenceId)
  // The reference, which had been matched and then missed, was matched again. This is a break.
  | rejoined(ReferenceId)
  // The reference last matched the first report, and now matches the second.
  | switch(ReferenceId, ReportId, ReportId)
  // The two references have exchanged their reports. This follows the second of their switches.
  | swap(ReferenceId, ReferenceId)
  // The report had no match, and no reference was within the limit.
  | phantom(ReportId)
  // The report had no match because the references within the limit had others. This is the
  // nearest.
  | duplicate(ReportId, ReferenceId)

Event<ReferenceId: Json, ReportId: Json> is Json

Event<ReferenceId: Shown, ReportId: Shown> is Shown {
  fn text(self) -> Text {
    what = match @kind {
      :gap(reference) => "{reference} is missed"
      :rejoined(reference) => "{reference} is found again"
      :switch(reference, former, report) => "{reference} switches from {former} to {report}"
      :swap(first, second) => "{first} and {second} have swapped"
      :phantom(report) => "{report} is a phantom"
      :duplicate(report, reference) => "{report} is a duplicate of {reference}"
    }

    if @first_frame == @last_frame { return "frame {@first_frame}: {what}" }
    "frames {@first_frame}-{@last_frame}: {what}"
  }
}

// The events so far, with track numbers for ids, in the order that they began.
pub type Timeline {
  pub readonly events: List<Event<Size, Size>> = [],
  // The index of the latest event of each lasting kind.
  latest: Map<EventKind<Size, Size>, Size> = Map(),
}

pub fn Timeline.new() -> Timeline { Timeline {} }

// Adds an event. If its kind can last, and it was going on in the frame before, it's extended.
pub inline fn Timeline.add(edit self, frame: Size, kind: EventKind<Size, Size>) {
  if kind is :gap(_) | :phantom(_) | :duplicate(_, _) {
    if @latest.get(kind) is some(index) and @events[index].last_frame == frame - 1 {
      @events[index].last_frame = frame
      return
    }

    @latest[kind] = @events.size
  }

  @events.push(Event { first_frame: frame, last_frame: frame, kind })
}

// The events, with each track number replaced by the id at that position.
pub fn Timeline.with_ids<ReferenceId: Key + Copy + Owned, ReportId: Key + Copy + Owned>(
  self,
  references: Set<ReferenceId>,
  reports: Set<ReportId>,
) -> List<Event<ReferenceId, ReportId>> {
  @events.map(event => {
    kind: EventKind<ReferenceId, ReportId> = match event.kind {
      :gap(reference) => :gap(references.key_at(reference))
      :rejoined(reference) => :rejoined(references.key_at(reference))
      :switch(reference, former, report) => {
        :switch(references.key_at(reference), reports.key_at(former), reports.key_at(report))
      }
      :swap(first, second) => :swap(references.key_at(first), references.key_at(second))
      :phantom(report) => :phantom(reports.key_at(report))
      :duplicate(report, reference) =>
        :duplicate(reports.key_at(report), references.key_at(reference))
    }

    Event { first_frame: event.first_frame, last_frame: event.last_frame, kind }
  })
}

// Whether there's an event for each switch, break and swap that the scores count.
pub spec fn agrees_with<ReferenceId, ReportId>(
  events: [Event<ReferenceId, ReportId>],
  scores: Scores,
) -> Bool {
  events.count(event => event.kind is :switch(_, _, _)) == scores.switches
    and events.count(event => event.kind is :rejoined(_)) == scores.breaks
    and events.count(event => event.kind is :swap(_, _)) == scores.swaps
}
