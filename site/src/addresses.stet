// Where an orchard's screens are. Each has to match the `at` of its view.
import ./rules/orchard { OrchardId }
import ./rules/sample { Day }

pub fn orchard(id: OrchardId) -> Href { "/orchards/{Str(id)}" }

pub fn weighing(id: OrchardId) -> Href { "/orchards/{Str(id)}/weigh" }

pub fn correction(id: OrchardId, day: Day) -> Href { "/orchards/{Str(id)}/samples/{day}" }
