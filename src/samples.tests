// What the tests of several modules share.

pub const chart_text: [u8] = embed "../sample.chart"
