expect Blank.all.map(blank => "{blank.field}: {blank.message}") == [
  "heading: Enter a heading of up to 80 characters.",
  "text: Write the notice, in up to 1,500 characters.",
  "text: Some of the notice has to stay.",
]
