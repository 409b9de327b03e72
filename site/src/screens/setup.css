.tariff { max-width: 26rem }
