import ../genes { Gene }
import ../helpers/birds { genome }

test "birds that look different are drawn differently" {
  var pictures = Set<Text>()
  for mask in 0..256 {
    fancy = Gene.all.filter(gene => (mask >> Int(gene)) % 2 == 1)
    _ = pictures.add(draw(genome(fancy, fancy).looks()))
  }

  expect pictures.size == 256 and not pictures.has(draw(genome([:muffs], []).looks()))
}
