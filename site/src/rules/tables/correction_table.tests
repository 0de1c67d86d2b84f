import ../../samples { Sketch }

test "Still out is the largest gap that a row leaves in any of its floors" (sketch: Sketch) {
  forecast = Forecast(sketch.plan())
  readings = forecast.readings_on(forecast.target, false)
  rows = band_rows(forecast)
  for at, row in rows {
    var worst = 0.0
    for reading in readings[row.floor - 1..(rows.get(at + 1)?.floor else readings.size + 1) - 1] {
      settled = reading.settled.map(length => F64(length) / 1e6)
      heights = [
        0.0,
        F64(row.west) - settled.west,
        F64(row.core) - settled.core,
        F64(row.east) - settled.east,
      ]
      for high in heights {
        for low in heights { worst = max(worst, high - low) }
      }
    }

    expect worst.is_near(F64(row.left.units) / 10.0, 0.050_001)
  }
}
