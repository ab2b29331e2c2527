part of session
