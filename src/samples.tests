// Values that several modules' tests share.
import time
import ./rating { Row, Table }
import ./units { Flow, Height }

pub fn date(text: Str) -> time.Date { time.Date.parse(text) else panic("not a date") }

pub fn rows_of(pairs: [(Height, Flow)]) -> List<Row> {
  pairs.map(((height, flow)) => Row { height, flow })
}

pub fn table_of(pairs: [(Height, Flow)], from: Str = "2000-01-01") -> Table {
  Table.of(date(from), rows_of(pairs))
}
