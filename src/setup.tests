import ./fixtures { point, sea_level }
import ./sheet { Flaw }

test "a table is read by its column names" {
  expect read_table("g_per_kg,temp_c\n3.79,0\n7.66,10\n").rows == [point(0, 3.79), point(10, 7.66)]
}

test "one bad row spoils a table" {
  bad_row = each("5,-1", "-300,1", "5,lots", "5")
  expect read_table("temp_c,g_per_kg\n0,4\n{bad_row}\n10,8\n") fails Flaw { line: 3, .. }
}

test "a zone's corners are given by humidity or by water content, but not both" {
  expect read_zone("temp_c,rh\n20,0\n25,0\n20,100\n", sea_level()).corners()
    == read_zone("temp_c,g_per_kg\n20,0\n25,0\n20,14.76\n", sea_level()).corners()
  expect read_zone("temp_c,rh,g_per_kg\n", sea_level()) fails Flaw { line: 1, .. }
}

test "a zone has the corners that its file lists, in that order" {
  expect read_zone("g_per_kg,temp_c\n4,26\n9.5,25\n6,23\n10,20.25\n4,20\n", sea_level()).corners()
    == [point(26, 4), point(25, 9.5), point(23, 6), point(20.25, 10), point(20, 4)]
}

test "a zone has to be within the table" {
  expect read_zone("temp_c,rh\n20,30\n41,30\n20,60\n", sea_level()) fails Flaw { line: 3, .. }
}

test "no part of a zone may be wetter than air can be" {
  expect read_zone("temp_c,g_per_kg\n20,4\n26,4\n21,16\n", sea_level()) fails ZoneInFog {
    temperature: 21,
  }

  expect read_zone("temp_c,rh\n20,100\n30,100\n25,20\n", sea_level()) fails ZoneInFog {
    temperature: 25,
  }

  expect read_zone("temp_c,rh\n30,100\n20,100\n25,20\n", sea_level()) fails ZoneInFog {
    temperature: 25,
  }
}
