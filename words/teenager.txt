fifteen handwriting paperwork
