/* Five families of buttons: .button, .btn-old, .cta, .form-submit and .ui\:button */
.button { color: white; padding: 4px 8px }
.button-group > .button { margin: 0 }
.btn-old { color: black !important }
.btn-old:hover { background-color: silver }

.cta {
  padding: 4px 8px;
  &:hover { background: url(glow.cta.png) }
}

@media (max-width: 600px) {
  .form-submit, .search { width: 100% }
  .ui\:button { width: auto }
}

.cta..large { font-size: 2em }
