// Lists of spans, and the moments that they cover.
import ./units { Span }

pub spec fn covers(spans: [Span], time: Int) -> Bool {
  any span in spans { span.start <= time < span.end }
}
