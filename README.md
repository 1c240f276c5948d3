# bakery
A Stet package that forecasts tomorrow's demand for each of a bakery's products, by Holt-Winters
smoothing with a weekly season.
