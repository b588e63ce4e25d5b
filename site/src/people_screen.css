/* On a phone, the buttons wrap before they squeeze an address. */
.list > li > div { flex-basis: 12rem }
