# acquire

A Stet package that works out an expert's unstated constraints by asking about examples.
