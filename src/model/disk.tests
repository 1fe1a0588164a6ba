// The proofs say nothing about a fault that the model can't have, so these show that it has them.
import json

test "a save can be cut short, or be whole and still fail" {
  (count, contents) = each((0, ""), (3, `{"r`), (999, "{json.encode(News {})}\n"))
  var disk = Disk { cut_after: count }
  expect disk.save(News {}, proof_only([])) fails WriteFailed {}
  expect disk.contents == contents.bytes
}

test "the removal of a torn entry can be cut short, or be complete and still fail" {
  (count, contents) = each((0, `{"r`), (1, `{"`), (999, ""))
  var disk = Disk { contents: copy `{"r`.bytes, cut_after: count }
  expect disk.recover(proof_only([])) fails WriteFailed {}
  expect disk.contents == contents.bytes
}
