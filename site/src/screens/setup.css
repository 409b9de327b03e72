.tariff, .close-week { max-width: 26rem }
