.summary { display: grid; max-width: 26rem; padding-block: 0.25rem }
.summary > * { overflow: hidden; text-overflow: ellipsis; white-space: nowrap }
.summary a { font-weight: 600 }
