// How far ahead the list of needs looks, counting today. No meal is planned beyond the longest.
pub table Horizon | days: Int | label: Str | phrase: Str {
  week            | 7         | "1 week"   | "in the next week"
  fortnight       | 14        | "2 weeks"  | "in the next two weeks"
  month           | 28        | "4 weeks"  | "in the next four weeks"
  year            | 400       | "All"      | "planned"
}
