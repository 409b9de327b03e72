.tariff, .closed-weeks { max-width: 26rem }
