// How large a puzzle of each grade is.
import ./cards { Span }

pub table Grade | yard_size: Int | cards: Size | repeats: Size | max_span: Span | min_slides: Int {
  easy          | 6              | 5           | 1             | 2              | 1
  medium        | 8              | 7           | 1             | 4              | 2
  hard          | 9              | 10          | 2             | 4              | 3
}
