// The events that are being explored, and the visits that they make.
import ../input/sample
import ../rules/tally { overall }
import ../rules/visits { divide }

var events = sample.generate(1, 3000)
pub var purchase_pages: List<Text> = ["/order-confirmed"]

pub live visits = divide(@events, 30m)
pub live baseline = overall(@visits, @purchase_pages)
