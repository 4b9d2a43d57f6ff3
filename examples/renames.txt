button btn
btn-old btn
cta btn
form-submit btn
ui:button btn
