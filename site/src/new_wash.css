.record { display: block }
