// The trail that's being explored, and what the visits say about it.
import ../rules/finding { find }
import ../rules/trail { Trail }
import ./dataset

pub var trail = Trail("/shipping")

pub live finding = find(dataset.visits, @trail, dataset.purchase_pages)
