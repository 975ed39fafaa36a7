.summary { display: grid; max-width: 26rem }
.summary > * { overflow: hidden; text-overflow: ellipsis; white-space: nowrap }
.summary a { font-weight: 600 }
