# adjournment

A Stet package for court listing systems. When a hearing is adjourned, it moves the hearings that depend on it onto court days, and sends each affected party notice of every date that changed.
