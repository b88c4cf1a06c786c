import ./helpers/birds { stock }

test "no two birds ever share a name" {
  all = (cock_names + hen_names).map(each_name => each_name.lower_ascii())
  expect Set.of(all).size == all.size
  expect all.all(each_name => each_name.bytes.all(byte => byte.is_letter()))
}

test "every bird is found by its name, even after the names come round again" {
  records =
    List.filled_by(200, id => Record { ..stock([]), sex: if id % 3 == 0 { :hen } else { :cock } })

  expect [0, 1, 78, 157].map(id => name(records, id)) == ["Ada", "Basil", "Ada2", "Basil3"]
  for id in 0..records.size { expect find(records, name(records, id).upper_ascii()) == id }
  expect find(records, "Alfie") is none and find(records, "") is none
}
