// Pins what today's version writes, byte for byte.

import bytes
import json
import runstats { FadingPairSummary, PairSummary }
import ../helpers/examples { uneven_pairs }
import ../helpers/formats { Saved, read_saved }
import ../helpers/streams { zip }
import ../helpers/summaries { fade_pairs, summarize, summarize_points }

expect json.encode(summarize([1.0, 3.0]))
  == `{"count":2,"lowest":1,"highest":3,"center":[1,0],"squares":0.5,"cubes":0,`
    + `"tails":[0,0],"carry":0}`

const pairs_with_a_carry = Saved {
  text: `{"x":{"count":4,"lowest":0.1,"highest":2,"center":[0.7,5.551115123125783e-17],`
    + `"squares":0.6049999999999999,"cubes":-0.22049999999999995,`
    + `"tails":[3.469446951953614e-17,-1.214306433183765e-17],"carry":1.3877787807814457e-17},`
    + `"y":{"count":4,"lowest":1.1,"highest":2.6,"center":[1.0375,-5.551115123125783e-17],`
    + `"squares":0.376875,"cubes":-0.07973437499999998,"tails":[-1.3877787807814457e-17,`
    + `3.469446951953614e-18],"carry":3.469446951953614e-18},"products":-0.24,`
    + `"products_tail":-8.673617379884035e-18}`,
  hex: "8433a78badf8b2c9e3e2b81e85eb51b8cebf88f1060b23252c0841a685f39623a645e4e25b8fc2f5285ce33f"
    + "e29a9999999999b93fe2d14d62105839ccbf62e2666666666666e63fe2000000000000903ce2000000000000"
    + "004062e2000000000000843ce20000000000006cbce2000000000000703c0488f1060b23252c0841a685f396"
    + "23a645e4e21f85eb51b81ed83fe29a9999999999f13fe2b5f3fdd47869b4bf62e29a9999999999f03fe20000"
    + "0000000090bce2cdcccccccccc044062e200000000000070bce2000000000000503ce2000000000000503c04"
    + "e200000000000064bc",
}

test "plain pairs with a carry are written and read exactly as they were" {
  pairs = summarize_points(zip([2.0, 2.0, 1.5, 0.1], [2.6, 1.1, 2.0, 2.6]))
  saved = pairs_with_a_carry
  expect read_saved<PairSummary>(saved) == pairs
  expect json.encode(pairs) == saved.text and bytes.encode(pairs) == saved.bytes()
}

const pairs_with_gross_cubes = Saved {
  text: `{"x":{"half_life":2,"count":3,"latest":3,"lowest":0,"highest":3,"anchor":3,`
    + `"offset":{"digits":"-738874640468808500732334758862500835","exponent":-119},`
    + `"varied_at":1,"weight":{"digits":"871083096645002749717705446737838080",`
    + `"exponent":-118},"squares":{"digits":"679334187873337444172808868294552454",`
    + `"exponent":-117},"cubes":{"digits":"-1275207806221035267226163889552726978",`
    + `"exponent":-119},"gross_cubes":{"digits":"785617388415004241899837819350252587",`
    + `"exponent":-116}},"y":{"half_life":2,"count":3,"latest":3,"lowest":1,"highest":4,`
    + `"anchor":2,"offset":{"digits":"927165017597497707402031112462213784","exponent":-121},`
    + `"varied_at":1,"weight":{"digits":"871083096645002749717705446737838080",`
    + `"exponent":-118},"squares":{"digits":"1000106274829941943024653213286814615",`
    + `"exponent":-118},"cubes":{"digits":"1260626095142123612143516944022377018",`
    + `"exponent":-119},"gross_cubes":{"digits":"680483795164477477007199256091388610",`
    + `"exponent":-116}},"products":{"digits":"-829608180304876637777935240248711068",`
    + `"exponent":-121}}`,
  hex: "8333a78badf8b28292b6b7e6623e2a978b5cd7c69f1f64a863ab2b99e8da38788c3603f1060b23252cab82c6"
    + "84a68559884dc202c719ce45e4e200000000000008408292b6b7e6621ee54715ebc2d5821f86ebcb6bcdf38d"
    + "e93874e200000000000000008292b6b7e6623e8d518a599998f51f3e6404d498bd63593876e2000000000000"
    + "f03fe20000000000000040e20000000000000840e200000000000008408292b6b7e6621ede6ec581ed4d971f"
    + "2b7c7998b8b8291938738292b6b7e6623e19e36615554d8e1f1d4c044dc0fa788e38768292b6b7e6621ece66"
    + "fb66b6c3a7003875038c3603f1060b23252cab82c684a68559884dc202c719ce45e4e2000000000000084082"
    + "92b6b7e6621e40f547dc0b9dc01f9753049dd156f9ce3875e2000000000000f03f8292b6b7e6621e3ffeeb47"
    + "aac9f21f3a12a47be641c8633876e2000000000000f03fe20000000000000040e20000000000001040e20000"
    + "0000000000408292b6b7e6621ebd8f9400710e831fc26a6d7f0403c7e138738292b6b7e6621e6e09dac2c390"
    + "b21f9822c349dca7592938788292b6b7e6621ece66fb66b6c3a700387503",
}

test "fading pairs with gross cubes are written and read exactly as they were" {
  pairs = fade_pairs(2.0, uneven_pairs)
  saved = pairs_with_gross_cubes
  expect read_saved<FadingPairSummary>(saved) == pairs
  expect json.encode(pairs) == saved.text and bytes.encode(pairs) == saved.bytes()
}
