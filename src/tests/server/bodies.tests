// What the scenes send. These types aren't the server's own, so they can hold what it refuses.

import json { Json }

// Items

pub type Sharing = any_school | schools(List<Text>) | nobody
Sharing is Json

pub data NewSharing is Json { sharing: Sharing }

pub data File { source: Text, extension: Text, bytes: Int }

// A field that's none is left out of the request.
pub data Draft is Json {
  title: Text = "T",
  sharing: Sharing = :any_school,
  body: Text? = none,
  subjects: List<Text>? = none,
  requires: List<Text>? = none,
  file: File? = none,
}

// The record of a pdf that has this many bytes.
pub fn resource(bytes: Int, title: Str = "Resource", source: Str = "shelf 1") -> Draft {
  Draft { title, file: File { source, extension: "pdf", bytes } }
}

// With an id of one letter, its page takes 119 bytes more.
pub fn pdf_of(bytes: Int) -> Draft { resource(bytes, "T", "master/x.pdf") }

// At 5,000 bytes, it takes 5,123 bytes with its page.
pub fn chart_of(bytes: Int = 5_000, source: Str = "master/chart.pdf") -> Draft {
  resource(bytes, "A", source)
}

pub const fractions = Draft {
  title: "Fractions",
  body: "Watch [[film|the film]], then read [[poem|a poem]].",
  subjects: ["maths"],
  requires: ["chart"],
}

// Schools

data Minimum is Json { subject: Text, items: Int }

pub fn school_json(minimums: [(Str, Int)], name: Str = "Gulu") -> Text {
  listed = minimums.map(((subject, items)) => Minimum { subject, items })
  json.object().put("name", name).put("minimums", listed).finish()
}

pub const gulu = `{"name":"Gulu Primary","minimums":[{"subject":"maths","items":1}]}`
