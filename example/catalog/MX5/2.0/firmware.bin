MX5 firmware 2.0
